{"agenda":[["Put a roof on the hospital","Declare war on the moon","Put a lid on the well","Store fireworks in the bakery","Make all wheels square","Buckets for the fire brigade"],["Free soup in winter","Sell the river to me","Plant trees on Elm Street","Jam first, then cream?","Put a tax on sneezing","A swing for the park","Mend the old bridge","Keep a shark in the town baths"],["Make a goose the treasurer","Fix the town clock","Abolish Saturdays","Should my wife’s mother move out?","Bagpipes at dawn, by law","Butter the town hall steps","Give the houses numbers","Do I look my age?","A bench at the top of the hill","Ban all birthdays","Pay the teachers"],["Light the lamps at night","Fill the canal with custard","Pave the duck pond","Are cats better than dogs?","Buy the library a second book","Is my left twin the prettier?","Replace the police with bees","Plug the hole in the ferry"]],"finished":[{"decisions":[{"plea":"Put a roof on the hospital","answer":"undecided"},{"plea":"Declare war on the moon","answer":"undecided"},{"plea":"Put a lid on the well","answer":"undecided"},{"plea":"Store fireworks in the bakery","answer":"undecided"},{"plea":"Make all wheels square","answer":"undecided"},{"plea":"Buckets for the fire brigade","answer":"undecided"}],"geese_startled":0},{"decisions":[{"plea":"Free soup in winter","answer":"approved"},{"plea":"Sell the river to me","answer":"approved"},{"plea":"Plant trees on Elm Street","answer":"undecided"},{"plea":"Jam first, then cream?","answer":"undecided"},{"plea":"Put a tax on sneezing","answer":"undecided"},{"plea":"A swing for the park","answer":"undecided"},{"plea":"Mend the old bridge","answer":"approved"},{"plea":"Keep a shark in the town baths","answer":"approved"},{"plea":"Put a roof on the hospital","answer":"undecided"},{"plea":"Declare war on the moon","answer":"undecided"},{"plea":"Put a lid on the well","answer":"undecided"}],"geese_startled":3}]}
