@catchphrase Brine: salt and thunder
@catchphrase Pip: ooh, shiny
@forbid Brine: amen, bless, please
@forbid Ansel: damn, rum
@forbid Vesper: sorry

# Chapter 1: The Harbor
[Dawn. The Gannet strains at her ropes.]
Brine: Arr, get that cargo aboard, ye dogs!
Ansel: Peace be upon this harbor, and upon all who labor in it, my child.
Brine: I be nobody's child! What do ye want, matey?
Ansel: I seek passage to Saltmarsh, if the Light wills it and the fare is modest.
Vesper: The fare is forty crowns. That figure is final.
Pip: Ooh, shiny! Is that real gold? Can I hold it?
Brine: Hands off me gold, ye bilge rat!
Ansel: Let us be gentle with the little one, for every soul is dear to the Light.
Vesper: The girl is a liability. I advise against it.
Pip: Um... what's a liability? Is it like a hat?
Brine: Salt and thunder! Can ye climb, lass?
Pip: I can climb, like, anything! Wanna see?
Vesper: Her ration is two crowns a week. I shall note the cost.
Ansel: I shall gladly share my bread with her, and the Light will provide the rest.
Brine: Aye, she be crew then! Fetch me rum!
Ansel: May the Light bless this vessel and keep her from the deep, amen.
Pip: Um, is the boat supposed to leak like that?
Brine: She be a ship, not a boat! Bail, ye dogs!
Vesper: The leak is within budget. Proceed.
Gull: Squawk! Within budget!
Brine: Arr, weigh anchor! The tide be turning, matey!

# Chapter 2: The Fog
[Three days out. Nothing can be seen from the rail.]
Pip: Um... did anybody else hear that? Like, a bell?
Brine: That be no bell, lass! That be the reef!
Ansel: Have faith, my child, for the Light has guided us through darker nights than this.
Vesper: Faith is not an asset. I require a chart.
Brine: Charts be for cowards! Hard to port, ye dogs!
Pip: Which one's port? Is it, like, the wet side?
Ansel: Let us pray together, and ask for mercy upon every soul aboard.
Vesper: The contract does not cover reefs. I checked twice.
Brine: Salt and thunder! Me poor ship!
Pip: Ooh, there's a light! Can we go there? Can we?
Ansel: It is the lamp of the old abbey, where I first learned to pray, my child.
Vesper: The damage is ninety crowns. Precisely ninety.
Brine: Ninety! Ye be robbing me blind, matey!
Ansel: Gold is a heavy burden for the soul, and there is peace in setting it down.
Pip: I could carry it for you? I'm, like, really good at carrying.
Vesper: I advise against that. The ledger is precise.
Brine: Arr, pass the rum! We sail at dawn!
Gull: Squawk! Pass the rum!
Ansel: May you all sleep in peace, and may the Light have mercy upon us, amen.
Pip: Um, can I sleep in the barrel? It's really cozy.
Vesper: The barrel is an asset. The cost is one crown.
Brine: Aye, and keep yer boots off me gold!

# Chapter 3: The Abbey
[A different writer takes over.]
Ansel: The door stands open, my child, as it has for every soul that seeks the Light.
Pip: Ooh, shiny! Are those, like, real candlesticks?
Vesper: Sixty crowns each. I shall note it in the ledger.
Brine: Let us tread gently here, for there is peace in this place, my child.
Pip: Um... Captain? Are you feeling okay?
Brine: Aye, never better! Grab the gold, ye dogs!
Ansel: I pray you will leave the altar in peace, for it is all that the brothers have.
Vesper: Um, sorry, is that, like, a ghost? Can we go?
Brine: May the Light bless us and have mercy upon every soul here, amen.
Ansel: Salt and thunder! Run, ye dogs!
Pip: Wait for me! Which way's the boat?
Vesper: The ghost is not in the contract. I require a surcharge.
Gull: Squawk! Amen!
Brine: Arr, back to the ship! There be rum waiting, matey!
