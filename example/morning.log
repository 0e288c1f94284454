# Urgent reports come first.
8 note left wheel current is high
12 sol412.park
6 photo.shot
1 sol412.wake
8 note left wheel current is high
