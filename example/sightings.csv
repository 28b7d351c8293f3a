id,member,species,subspecies,date,region,count,hidden,site
1,Ann,Winter Wren,,2008-01-12,CA-BC,2,no,Stanley Park
2,Ann,Winter Wren,,2009-05-03,GB-ENG,1,no,Minsmere
3,Ann,Thayer's Gull,,2007-12-30,US-CA,3,no,Half Moon Bay
4,Ann,Iceland Gull,,2009-02-14,US-NY,1,no,Niagara Falls
5,Ann,Gray Jay,,2008-07,CA-BC,X,no,Manning Park
6,Ann,Western Scrub-Jay,,2006-09-09,US-NV,4,no,Pine Nut Mountains
7,Bo,Winter Wren,,2008-06-20,CA-BC,1,no,Tumbler Ridge
8,Bo,Western Scrub-Jay,woodhouseii,2009-11-01,US-CA,1,no,Death Valley
9,Bo,Northern Goshawk,,2009-04-18,US-NY-031,2,yes,Nest by the old quarry
10,Cy,Mallard,,2009-03-01,GB-ENG,12,no,Hyde Park
