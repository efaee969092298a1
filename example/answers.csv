id,answer,tag,term
101,keep,,Coffee Shop AU
101,give up,,College AU
102,means,Sam,Sam Winchester
103,drop,spiders,
103,add,,Teen And Up
104,give up,,Road Trip
