id,name,parent,owner,region,employees,phone
acme,Acme Group,,ann,West,5200,555-0101
acme-uk,Acme UK,acme,cy,Europe,300,555-0102
bolt,Bolt Foods,,ann,West,80,555-0103
core,Core Health,,bob,East,950,555-0104
