
3823993657 12955 18 2 5971
