expect summary(1000, 2000, 3000, 4000)
  == "1,000 of 2,000 programs cleared throughout. "
    + "3,000 ingredients to license and 4,000 exclusives to release.\n"
