from,to,subspecies
Western Scrub-Jay,California Scrub-Jay,californica
Western Scrub-Jay,Woodhouse's Scrub-Jay,woodhouseii
Thayer's Gull,Iceland Gull,
Gray Jay,Canada Jay,
