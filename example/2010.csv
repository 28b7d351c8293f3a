from,to,subspecies
Winter Wren,Winter Wren,hiemalis
Winter Wren,Pacific Wren,pacificus
Winter Wren,Eurasian Wren,troglodytes
