struct job { short id; char owner; char group; short queue; char state; long nice; char flags; int start; int done; };
