rep,region,employees
bob,West|Northwest,1000..
dee,West|Northwest,
cy,East,
