Reports: 4 received, 1 repeated
Gaps: 2-3, 5-8, 10-11
Steps: 3 observed, 2 implied, 5 skipped, 6 unknown

MARK      REPORT  STEP
observed  1       wake: do WAKE_UP
implied           power: if battery above 40% => true or false
unknown             drive: do DRIVE_TO ridge
skipped             stuck: timeout 20m
skipped               hazcam: call photo
skipped                 aim: do POINT_MAST
skipped                 shot: do TAKE_IMAGE
skipped               give_up: stop
unknown             pano: call photo
unknown               aim: do POINT_MAST
unknown               shot: do TAKE_IMAGE
unknown             nap: do SLEEP 2h
observed  9       dust: if dust below 0.8 => true
implied             sample: do DRILL 5cm
observed  12      park: do STOW_ARM
unknown           finished

Paths up to the last step report: 2
  1. power true, reaches park
  2. power false, reaches park

MISSING    COULD SETTLE  DOUBTS
2-3        5             drive, pano, pano/aim, pano/shot and 1 more
5-8        5             drive, pano, pano/aim, pano/shot and 1 more
13 onward  1             finished
10-11      0
