id,company,owner,stage,amount
d1,acme,ann,Proposal,120000
d2,acme-uk,cy,Discovery,30000
d3,acme,ann,Closed Won,75000
d4,core,bob,Negotiation,48000
