archive vault
laptops ana ben cai

day 1
visit ben vault
visit cai vault
record song on ana permit ana ben vault
record tale on ana permit ana cai vault
visit ana ben

day 2
visit ben vault

day 3
withdraw song at ana
visit ana ben
