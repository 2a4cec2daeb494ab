# Landmarks of a made-up uncrushed relative, in centimeters. It's smaller than the sample, and taller
# for its length. It has no canine, and the sample has no tympanic.
midline prosthion observed 41.2 0 0.9
midline rhinion observed 27.5 0 4.6
midline nasion observed -1.9 0 8.9
midline vertex observed -25.8 0 17.4
midline basion observed -35.1 0 -2.4
midline palate observed 4.4 0 -6.2
pair premolar observed 25.3 3.9 -2.5 observed 25.4 -3.9 -2.4
pair maxilla observed 10.1 6.8 3.0 observed 10.2 -6.7 3.0
pair orbit observed -1.3 14.9 1.6 observed -1.2 -15.0 1.6
pair temporal observed -13.6 8.5 6.1 observed -13.6 -8.4 6.2
pair zygomatic observed -25.4 16.5 3.6 observed -25.5 -16.6 3.5
pair glenoid observed -20.0 7.9 -8.6 observed -19.9 -8.0 -8.6
pair tympanic observed -29.0 7.1 -7.4 observed -29.1 -7.0 -7.4
pair nuchal_crest observed -30.9 6.0 14.0 observed -30.8 -6.1 14.1
pair condyle observed -34.7 4.9 0.5 observed -34.7 -4.9 0.6
