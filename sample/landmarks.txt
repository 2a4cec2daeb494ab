# Landmarks for skull.obj. The left orbit is eroded, and so is the top of the snout.
pair condyle observed -24.8 -459.9 -4.3 observed 96.4 -411.4 15.7
pair nuchal_crest observed -32.3 -412.9 115.2 observed 117.7 -352.9 142.2
pair zygomatic observed -182.9 -403.2 -9.6 observed 227.1 -239.2 72.8
pair glenoid observed -92.3 -286.9 -100.6 observed 102.7 -208.9 -56.8
pair temporal observed -95.9 -208.4 31.5 observed 111.9 -125.2 83.3
pair orbit lost observed 185.1 54.1 64.4
pair maxilla observed -80.2 97.9 -1.3 observed 84.3 163.7 54.5
pair premolar observed -27.0 299.2 -39.0 observed 66.5 336.6 -2.2
pair canine observed 7.2 472.9 -12.6 observed 75.2 500.1 17.3
midline basion observed 32.4 -437.0 -20.3
midline vertex observed 34.5 -316.2 160.3
midline nasion observed 0.6 -19.8 80.2
midline palate observed 1.3 50.5 -56.6
midline rhinion lost
midline prosthion observed 45.1 518.1 12.5
