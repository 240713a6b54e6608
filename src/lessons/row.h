struct row { char id; struct { double x; char tag; } cells[3]; char end; };
