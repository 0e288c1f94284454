# Urgent reports come first.
4 note left wheel current is high
12 sol412.park
1 sol412.wake
9 sol412.dust true
4 note left wheel current is high
