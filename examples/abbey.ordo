# A small abbey's guest book. The page numbers are invented.
ribbons: red green gold

service lauds: opening psalms reading responsory hymn antiphon benedictus antiphon our-father collect
service vespers: opening psalms reading responsory hymn antiphon magnificat antiphon our-father collect blessing

common ordinary
  lauds.opening       12: O God, come to my assistance
  lauds.benedictus    16-17
  lauds.our-father    20
  vespers.opening     12: O God, come to my assistance
  vespers.magnificat  18-19
  vespers.our-father  20
  vespers.blessing    21

day sunday < ordinary: Sunday
  lauds.psalms        100-107: Psalms 66, 50, 117 and 62
  lauds.reading       108
  lauds.responsory    108
  lauds.hymn          109: Aeterne rerum Conditor
  lauds.antiphon      110
  lauds.collect       111
  vespers.psalms      120-125: Psalms 109 to 112
  vespers.reading     126
  vespers.responsory  126
  vespers.hymn        127: Lucis Creator optime
  vespers.antiphon    128
  vespers.collect     < lauds.collect

day monday < ordinary: Monday
  lauds.psalms        140-146: Psalms 66, 50, 5 and 35
  lauds.reading       147
  lauds.responsory    147
  lauds.hymn          148: Splendor paternae gloriae
  lauds.antiphon      149
  lauds.collect       149
  vespers.psalms      160-165: Psalms 113 to 116 and 128
  vespers.reading     166
  vespers.responsory  166
  vespers.hymn        167: Immense caeli Conditor
  vespers.antiphon    168
  vespers.collect     169

common advent
  lauds.hymn          400: Vox clara ecce intonat
  vespers.hymn        402: Conditor alme siderum

day advent-1-monday < monday: Monday of the First Week of Advent
  lauds.hymn          < advent
  lauds.antiphon      414
  lauds.collect       415
  vespers.hymn        < advent
  vespers.antiphon    414
  vespers.collect     < lauds.collect

# A feast takes Sunday's psalms. Like Sunday, it repeats its own Lauds collect at Vespers.
common monks < sunday
  lauds.reading       900
  lauds.responsory    901
  vespers.reading     904
  vespers.responsory  905

day st-benedict < monks: Saint Benedict, Abbot
  lauds.hymn          710-711: Inter aeternas
  lauds.antiphon      712
  lauds.collect       713
  vespers.hymn        714-715: Gemma caelestis
  vespers.antiphon    716
  vespers.blessing    omit
