// Everything that the people of Little Wobbling might ask for.
import ./proposal { Proposal }

pub const all: List<Proposal> = [
  Proposal {
    merit: :good,
    petitioner: "Mrs. Plank, the carter",
    plea: "Mend the old bridge",
    law: :mended_bridge,
    if_approved: "Bridge mended; both banks to meet at last",
    if_rejected: "Bridge to stay broken; carters told to take a run-up",
    if_undecided: "Bridge left hanging",
  },
  Proposal {
    merit: :good,
    petitioner: "Miss Folio, the librarian",
    plea: "Buy the library a second book",
    law: :second_book,
    if_approved: "Library doubles in size overnight",
    if_rejected: "One book is plenty, says mayor; everyone knows the ending",
    if_undecided: "Second book shelved",
  },
  Proposal {
    merit: :good,
    petitioner: "Doctor Tonic",
    plea: "Put a roof on the hospital",
    law: :hospital_roof,
    if_approved: "Patients dry for first time in living memory",
    if_rejected: "Rain is good for you, mayor tells the sick",
    if_undecided: "Hospital roof still up in the air",
  },
  Proposal {
    merit: :good,
    petitioner: "Mr. Ladle, the cook",
    plea: "Free soup in winter",
    law: :free_soup,
    if_approved: "Soup for all! Town warms to mayor",
    if_rejected: "Mayor takes firm stand against soup",
    if_undecided: "Soup put on back burner",
  },
  Proposal {
    merit: :good,
    petitioner: "Old Wick, the lamplighter",
    plea: "Light the lamps at night",
    law: :lit_lamps,
    if_approved: "Lamps lit; several missing persons found",
    if_rejected: "Lamps to be lit at noon only, when they are easier to find",
    if_undecided: "Lamplighter kept in the dark",
  },
  Proposal {
    merit: :good,
    petitioner: "Captain Ember",
    plea: "Buckets for the fire brigade",
    law: :fire_buckets,
    if_approved: "Firefighters get buckets, hand back teacups",
    if_rejected: "Fire brigade told to keep blowing",
    if_undecided: "Bucket plan neither carried nor dropped",
  },
  Proposal {
    merit: :good,
    petitioner: "Tilly, aged seven",
    plea: "A swing for the park",
    law: :park_swing,
    if_approved: "Park gets swing; mayor gets swing vote",
    if_rejected: "Mayor says no to small girl, at length",
    if_undecided: "Swing could go either way",
  },
  Proposal {
    merit: :good,
    petitioner: "Mr. Pippin, the gardener",
    plea: "Plant trees on Elm Street",
    law: :elm_trees,
    if_approved: "Elm Street to get an elm",
    if_rejected: "Mayor rules trees too shady",
    if_undecided: "Gardener stumped",
  },
  Proposal {
    merit: :good,
    petitioner: "Mrs. Tock, the clockmaker",
    plea: "Fix the town clock",
    law: :fixed_clock,
    if_approved: "Clock fixed; it is later than anyone thought",
    if_rejected: "It will remain ten past four, mayor confirms",
    if_undecided: "No time found for clock",
  },
  Proposal {
    merit: :good,
    petitioner: "Nurse Bunting",
    plea: "Put a lid on the well",
    law: :well_lid,
    if_approved: "Well covered; vicar lifted out first",
    if_rejected: "Well stays open; vicar in it again",
    if_undecided: "Well question to be looked into",
  },
  Proposal {
    merit: :good,
    petitioner: "Mr. Chalk, the teacher",
    plea: "Pay the teachers",
    law: :paid_teachers,
    if_approved: "Teacher paid, has to sit down",
    if_rejected: "Teachers to be paid in apples for tenth year",
    if_undecided: "Mayor fails to answer; teacher writes “See me”",
  },
  Proposal {
    merit: :good,
    petitioner: "Postmistress Frank",
    plea: "Give the houses numbers",
    law: :house_numbers,
    if_approved: "Houses numbered; eleven years of mail delivered",
    if_rejected: "Mail will still be handed out by guesswork",
    if_undecided: "House numbers not addressed",
  },
  Proposal {
    merit: :good,
    petitioner: "Mr. Scull, the ferryman",
    plea: "Plug the hole in the ferry",
    law: :plugged_ferry,
    if_approved: "Ferry reaches far bank, to its surprise",
    if_rejected: "Ferry passengers told to bring a towel",
    if_undecided: "Ferry plan neither sinks nor swims",
  },
  Proposal {
    merit: :good,
    petitioner: "Granny Bobbin",
    plea: "A bench at the top of the hill",
    law: :hilltop_bench,
    if_approved: "Bench installed; town takes it sitting down",
    if_rejected: "Mayor will not stand for sitting",
    if_undecided: "Hilltop bench sidelined",
  },
  Proposal {
    merit: :bad,
    petitioner: "Mr. Grumble",
    plea: "Abolish Saturdays",
    law: :no_saturdays,
    if_approved: "Saturday abolished; town faces second Friday",
    if_rejected: "Saturday saved!",
    if_undecided: "Weekend in doubt; make no plans",
  },
  Proposal {
    merit: :bad,
    petitioner: "Lord Pinchpenny",
    plea: "Put a tax on sneezing",
    law: :sneeze_tax,
    if_approved: "Sneeze tax passes; pepper merchant ruined",
    if_rejected: "Sneezing stays free. Bless you, Mr. Mayor",
    if_undecided: "Town holds breath over sneeze tax",
  },
  Proposal {
    merit: :bad,
    petitioner: "a tall stranger with feathers",
    plea: "Make a goose the treasurer",
    law: :goose_treasurer,
    if_approved: "New treasurer eats budget",
    if_rejected: "Goose denied treasury, bites clerk",
    if_undecided: "Goose waits outside treasury, staring",
  },
  Proposal {
    merit: :bad,
    petitioner: "Mr. Trifle, the baker",
    plea: "Fill the canal with custard",
    law: :custard_canal,
    if_approved: "Canal filled with custard; barges set",
    if_rejected: "Custard canal is no trifling matter, says mayor",
    if_undecided: "Custard plot thickens",
  },
  Proposal {
    merit: :bad,
    petitioner: "Baron Cobble",
    plea: "Pave the duck pond",
    law: :paved_pond,
    if_approved: "Pond paved; ducks land badly",
    if_rejected: "Pond spared; ducks back mayor for second term",
    if_undecided: "Mayor ducks pond question",
  },
  Proposal {
    merit: :bad,
    petitioner: "Colonel Blunder",
    plea: "Declare war on the moon",
    law: :moon_war,
    if_approved: "Town at war with moon; ladders called up",
    if_rejected: "Peace with moon holds",
    if_undecided: "Moon still circling as mayor dithers",
  },
  Proposal {
    merit: :bad,
    petitioner: "Aunt Vinegar",
    plea: "Ban all birthdays",
    law: :no_birthdays,
    if_approved: "Birthdays banned; Tilly to stay seven",
    if_rejected: "Birthdays upheld; many happy returns expected",
    if_undecided: "Cakes on hold as town awaits ruling",
  },
  Proposal {
    merit: :bad,
    petitioner: "Professor Fizz",
    plea: "Store fireworks in the bakery",
    law: :bakery_fireworks,
    if_approved: "Bakery rises",
    if_rejected: "Bakery to remain on ground",
    if_undecided: "Fireworks left by oven pending review",
  },
  Proposal {
    merit: :bad,
    petitioner: "Mr. Slick, the bonesetter",
    plea: "Butter the town hall steps",
    law: :buttered_steps,
    if_approved: "Steps buttered; council falls",
    if_rejected: "Mayor refuses to be buttered up",
    if_undecided: "Butter bill slips mayor’s mind",
  },
  Proposal {
    merit: :bad,
    petitioner: "Mrs. Hum, the beekeeper",
    plea: "Replace the police with bees",
    law: :police_bees,
    if_approved: "Bees sworn in; sting operation never ends",
    if_rejected: "Beekeeper told to buzz off",
    if_undecided: "Police and bees in uneasy job share",
  },
  Proposal {
    merit: :bad,
    petitioner: "Honest Alf",
    plea: "Sell the river to me",
    law: :sold_river,
    if_approved: "River sold; fish given a week to leave",
    if_rejected: "Mayor will not sell town down river",
    if_undecided: "River deal left to drift",
  },
  Proposal {
    merit: :bad,
    petitioner: "Mr. Reveille",
    plea: "Bagpipes at dawn, by law",
    law: :dawn_bagpipes,
    if_approved: "Nobody has slept",
    if_rejected: "Dawn to arrive quietly as usual",
    if_undecided: "Pipers inflate and await orders",
  },
  Proposal {
    merit: :bad,
    petitioner: "Mr. Corner, the wheelwright",
    plea: "Make all wheels square",
    law: :square_wheels,
    if_approved: "Wheels squared; nothing has rolled downhill since",
    if_rejected: "Mayor declines to reinvent wheel",
    if_undecided: "Wheel debate goes round in circles",
  },
  Proposal {
    merit: :bad,
    petitioner: "Madame Brine",
    plea: "Keep a shark in the town baths",
    law: :baths_shark,
    if_approved: "Swimming records tumble at town baths",
    if_rejected: "Shark asked to hand back its towel",
    if_undecided: "Bathers tread water as mayor thinks it over",
  },
  Proposal {
    merit: :thorny,
    petitioner: "Mrs. Double",
    plea: "Is my left twin the prettier?",
    if_approved: "Mayor picks a twin; the other will run against him",
    if_rejected: "Mayor insults baby",
    if_undecided: "Mayor wisely finds twins identical",
  },
  Proposal {
    merit: :thorny,
    petitioner: "the Pet Society",
    plea: "Are cats better than dogs?",
    if_approved: "Mayor hounded from square",
    if_rejected: "Cats will remember this",
    if_undecided: "Cats and dogs both claim mayor’s support",
  },
  Proposal {
    merit: :thorny,
    petitioner: "Mr. Meek",
    plea: "Should my wife’s mother move out?",
    if_approved: "Mother-in-law moves out, and in with mayor",
    if_rejected: "Mr. Meek moves into shed, blames mayor",
    if_undecided: "Mayor stays out of it, is asked to dinner",
  },
  Proposal {
    merit: :thorny,
    petitioner: "the Tea Circle",
    plea: "Jam first, then cream?",
    if_approved: "Cream faction storms tearoom",
    if_rejected: "Jam faction barricades High Street",
    if_undecided: "Fragile scone truce survives parade",
  },
  Proposal {
    merit: :thorny,
    petitioner: "Lady Plume",
    plea: "Do I look my age?",
    if_approved: "Lady Plume looks her age, cuts off town’s funds",
    if_rejected: "“Older, then?” Lady Plume cuts off town’s funds",
    if_undecided: "Mayor struck dumb by beauty, says Lady Plume",
  },
  Proposal {
    merit: :thorny,
    petitioner: "a reporter",
    plea: "Have you stopped taking bribes?",
    if_approved: "Mayor admits he used to take bribes",
    if_rejected: "Mayor has not stopped taking bribes",
    if_undecided: "“No comment,” implies statesman",
  },
]
