# Family Race Board Maker

Draw a winding dice-race board in the terminal. `stet build` writes the program to tmp/main.
