from,to
Northern Goshawk,American Goshawk
Northern Goshawk,Eurasian Goshawk
