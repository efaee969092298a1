term,kind,broader,level
General Audiences,rating,,1
Teen And Up,rating,,2
Mature,rating,,3
Explicit,rating,,4
Violence,warning,,
Torture,warning,Violence,
Gore,warning,Violence,
Major Character Death,warning,,
Sexual Content,warning,,
Marvel Cinematic Universe,fandom,,
Captain America,fandom,Marvel Cinematic Universe,
Iron Man,fandom,Marvel Cinematic Universe,
Supernatural,fandom,,
Discworld,fandom,,
The Avengers,character,,
Steve Rogers,character,The Avengers,
Sam Wilson,character,The Avengers,
Tony Stark,character,The Avengers,
Bucky Barnes,character,,
Sam Winchester,character,,
Dean Winchester,character,,
Castiel,character,,
Sam Vimes,character,,
Death (Discworld),character,,
Romance,romance,,
Bucky Barnes/Steve Rogers,romance,Romance,
Steve Rogers/Tony Stark,romance,Romance,
Castiel/Dean Winchester,romance,Romance,
Friendship,friendship,,
Bucky Barnes & Steve Rogers,friendship,Friendship,
Sam Wilson & Steve Rogers,friendship,Friendship,
Dean Winchester & Sam Winchester,friendship,Friendship,
Alternate Universe,theme,,
Modern Setting,theme,Alternate Universe,
Coffee Shop AU,theme,Modern Setting,
College AU,theme,Modern Setting,
Royalty AU,theme,Alternate Universe,
Fluff,theme,,
Cuddling,theme,Fluff,
Baking,theme,Fluff,
Holidays,theme,Fluff,
Angst,theme,,
Hurt/Comfort,theme,,
Slow Burn,theme,,
Road Trip,theme,,
