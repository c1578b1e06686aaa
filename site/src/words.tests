expect dollars(123_449) == "$1,234" and dollars(123_450) == "$1,235"
expect percent(2, 3) == 67 and percent(0, 0) == 0
