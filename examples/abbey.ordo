# A small abbey's guest book. The page numbers are invented.
ribbons: red green gold

service lauds: opening psalms reading responsory hymn antiphon benedictus antiphon our-father collect
service vespers: opening psalms reading responsory hymn antiphon magnificat antiphon our-father collect blessing

# Guests join in these, so they get the ribbons first.
marked lauds: benedictus our-father
marked vespers: magnificat our-father

common ordinary
  lauds.opening       12: O God, come to my assistance
  lauds.benedictus    16-17
  lauds.our-father    20
  vespers.opening     12: O God, come to my assistance
  vespers.magnificat  18-19
  vespers.our-father  20
  vespers.blessing    21

day sunday < ordinary: Sunday
  lauds.psalms        100-107: Psalms 66, 50, 117 and 62
  lauds.reading       108
  lauds.responsory    108
  lauds.hymn          109: Aeterne rerum Conditor
  lauds.antiphon      110
  lauds.collect       111
  vespers.psalms      120-125: Psalms 109 to 112
  vespers.reading     126
  vespers.responsory  126
  vespers.hymn        127: Lucis Creator optime
  vespers.antiphon    128
  vespers.collect     < lauds.collect

day monday < ordinary: Monday
  lauds.psalms        140-146: Psalms 66, 50, 5 and 35
  lauds.reading       147
  lauds.responsory    147
  lauds.hymn          148: Splendor paternae gloriae
  lauds.antiphon      149
  lauds.collect       149
  vespers.psalms      160-165: Psalms 113 to 116 and 128
  vespers.reading     166
  vespers.responsory  166
  vespers.hymn        167: Immense caeli Conditor
  vespers.antiphon    168
  vespers.collect     169

common advent
  lauds.hymn          400: Vox clara ecce intonat
  vespers.hymn        402: Conditor alme siderum

day advent-1-monday < monday: Monday of the First Week of Advent
  lauds.hymn          < advent
  lauds.antiphon      414
  lauds.collect       415
  vespers.hymn        < advent
  vespers.antiphon    414
  vespers.collect     < lauds.collect

# A feast takes Sunday's psalms. Like Sunday, it repeats its own Lauds collect at Vespers.
common monks < sunday
  lauds.reading       900
  lauds.responsory    901
  vespers.reading     904
  vespers.responsory  905

day st-benedict < monks: Saint Benedict, Abbot
  lauds.hymn          710-711: Inter aeternas
  lauds.antiphon      712
  lauds.collect       713
  vespers.hymn        714-715: Gemma caelestis
  vespers.antiphon    716
  vespers.blessing    omit

# An eve has its feast's texts, apart from those of First Vespers.
day st-benedict-eve < st-benedict: Eve of Saint Benedict
  vespers.antiphon    708

day tuesday < monday: Tuesday
  lauds.psalms        180-186
  vespers.psalms      200-205

day wednesday < monday: Wednesday
  lauds.psalms        220-226
  vespers.psalms      240-245

day thursday < monday: Thursday
  lauds.psalms        260-266
  vespers.psalms      280-285

day friday < monday: Friday
  lauds.psalms        300-306
  vespers.psalms      320-325

day saturday < monday: Saturday
  lauds.psalms        340-346
  vespers.psalms      360-365

day annunciation < sunday: The Annunciation
  lauds.antiphon      680
  lauds.collect       681
  vespers.hymn        682: Ave maris stella
  vespers.antiphon    683

day annunciation-eve < annunciation: Eve of the Annunciation
  vespers.antiphon    678

day holy-thursday < thursday: Holy Thursday
  lauds.antiphon      500
  vespers.antiphon    502

day good-friday < friday: Good Friday
  lauds.antiphon      510
  vespers.antiphon    512

day holy-saturday < saturday: Holy Saturday
  lauds.antiphon      520
  vespers.antiphon    522

day easter < sunday: Easter Sunday
  lauds.hymn          530: Aurora lucis rutilat
  lauds.collect       531
  vespers.hymn        532: Ad cenam Agni providi

day easter-week < easter: In the Octave of Easter

day low-sunday < easter: Second Sunday of Easter
  lauds.collect       545

# The calendar for 2027. It has only the feasts above, so other years may need more.
evening: vespers

on sunday: sunday rank 4
on monday: monday
on tuesday: tuesday
on wednesday: wednesday
on thursday: thursday
on friday: friday
on saturday: saturday

on easter-3: holy-thursday rank 9
on easter-2: good-friday rank 9
on easter-1: holy-saturday rank 9
on easter: easter rank 10
on easter+1: easter-week rank 9
on easter+2: easter-week rank 9
on easter+3: easter-week rank 9
on easter+4: easter-week rank 9
on easter+5: easter-week rank 9
on easter+6: easter-week rank 9
on easter+7: low-sunday rank 9
on advent+1: advent-1-monday rank 2

on 03-25: annunciation rank 7 moves eve annunciation-eve
on 07-11: st-benedict rank 7 moves eve st-benedict-eve
