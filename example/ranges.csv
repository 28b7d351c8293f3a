species,region,months,note
Pacific Wren,US-CA,all,These ranges are made up for the example.
Pacific Wren,CA-BC,all,
Winter Wren,CA-BC,May-Aug,
Winter Wren,US-NY,all,
Eurasian Wren,GB,all,
California Scrub-Jay,US-CA,all,
California Scrub-Jay,US-NV,all,
Woodhouse's Scrub-Jay,US-NV,all,
American Goshawk,US,all,
Eurasian Goshawk,GB,all,
