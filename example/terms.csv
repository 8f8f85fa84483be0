term,store,buyer
keep,B1,
sell,B3,Cedar Express
