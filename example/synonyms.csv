tag,term,fandom
G,General Audiences,
T,Teen And Up,
PG-13,Teen And Up,
M,Mature,
E,Explicit,
NC-17,Explicit,
smut,Explicit,
smut,Sexual Content,
blood,Gore,
death,Major Character Death,
deathfic,Major Character Death,
MCU,Marvel Cinematic Universe,
Cap,Captain America,
SPN,Supernatural,
Cap,Steve Rogers,Marvel Cinematic Universe
Steve,Steve Rogers,Marvel Cinematic Universe
Bucky,Bucky Barnes,Marvel Cinematic Universe
Tony,Tony Stark,Marvel Cinematic Universe
Sam,Sam Wilson,Marvel Cinematic Universe
Sam,Sam Winchester,Supernatural
Dean,Dean Winchester,Supernatural
Cas,Castiel,Supernatural
Sam,Sam Vimes,Discworld
Death,Death (Discworld),Discworld
Stucky,Bucky Barnes/Steve Rogers,
Destiel,Castiel/Dean Winchester,
AU,Alternate Universe,
coffeeshop,Coffee Shop AU,
snuggles,Cuddling,
Christmas,Holidays,
h/c,Hurt/Comfort,
fluff and angst,Fluff,
fluff and angst,Angst,
none,(nothing),
