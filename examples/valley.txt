# Ana and Eli record in the valley. Ben and Cai travel, and only Cai and Dev go as far as the vault.
archive vault
laptops ana ben cai dev eli

day 1  # The first visits spread the news of who meets whom.
visit cai vault
visit dev vault
visit ben cai
visit eli dev

day 2
record lullaby on ana permit ana ben cai vault
record gossip on ana permit ana ben cai vault
record lament on ana pieces 3 permit ana ben cai vault
record ceremony on ana permit ana ben  # It's never to be archived.
record plant-names on eli permit eli cai vault  # Eli only meets Dev, who isn't permitted.
visit ana ben

day 3
visit ben cai cut ack 4  # Cai gets two pieces of the lament, but Ben only hears of one.
withdraw gossip at ana

day 4
visit cai vault  # Cai hasn't heard about the gossip, so it's delivered.
visit ana ben

day 5
visit ben cai cut piece  # The withdrawal gets through, and then the link drops.
visit cai vault

day 6
record riddles on eli pieces 2 permit eli dev vault
visit eli dev cut piece 2
visit cai ben cut piece

day 7
visit ana ben  # The last receipts for the gossip come home.
withdraw lament at ana
