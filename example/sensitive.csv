species
Gray Jay
Northern Goshawk
