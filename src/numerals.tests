expect number(-0.001, 2) == "0"
