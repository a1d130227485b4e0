// Tells getting a look, as in "get so fast", from getting a part, as in "get wings".
