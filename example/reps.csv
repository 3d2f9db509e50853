rep,capacity
ann,5
bob,3
cy,3
dee,3
