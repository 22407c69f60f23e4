
178276589 16260 47 2 4580
