{"duel":{"friends":{"names":{"you":"Player 1","rival":"Player 2"}},"stage":{"playing":{"packs":{"you":{"hand":{"dolls":[{"size":8,"color":"gold"},{"size":7,"color":"blue"},{"size":6,"color":"blue"},{"size":3,"color":"blue"},{"size":3,"color":"green"},{"size":2,"color":"red"},{"size":2,"color":"gold"},{"size":1,"color":"red"},{"size":1,"color":"blue"},{"size":1,"color":"green"}]},"nests":{"sun":{"dolls":[{"size":8,"color":"gold"},{"size":2,"color":"gold"},{"size":1,"color":"blue"}]},"moon":{"dolls":[{"size":3,"color":"green"},{"size":1,"color":"green"}]},"star":{"dolls":[{"size":7,"color":"blue"},{"size":6,"color":"blue"},{"size":3,"color":"blue"},{"size":2,"color":"red"},{"size":1,"color":"red"}]}}},"rival":{"hand":{"dolls":[{"size":8,"color":"blue"},{"size":7,"color":"gold"},{"size":6,"color":"green"},{"size":6,"color":"gold"},{"size":5,"color":"red"},{"size":5,"color":"blue"},{"size":5,"color":"gold"},{"size":4,"color":"green"},{"size":3,"color":"red"},{"size":3,"color":"gold"}]},"nests":{"sun":{"dolls":[{"size":6,"color":"green"},{"size":5,"color":"red"}]},"moon":{"dolls":[{"size":7,"color":"gold"},{"size":6,"color":"gold"},{"size":5,"color":"gold"},{"size":3,"color":"gold"}]},"star":{"dolls":[{"size":8,"color":"blue"},{"size":5,"color":"blue"},{"size":4,"color":"green"},{"size":3,"color":"red"}]}}}},"betting":{"purses":{"you":27,"rival":34},"pots":{"sun":{"staked":{"you":5,"rival":2},"ending":{"folded":"rival"}},"moon":{"staked":{"you":6,"rival":7},"ending":{"folded":"you"}},"star":{"staked":{"you":7,"rival":12}}},"phase":{"answer":{"to":"you","mat":"star","has_opened":true}},"turns_left":{"you":1,"rival":1},"history":[{"seat":"you","move":{"stake":["star",5]}},{"seat":"rival","move":"call"},{"seat":"rival","move":{"stake":["moon",3]}},{"seat":"you","move":"call"},{"seat":"you","move":{"stake":["moon",1]}},{"seat":"rival","move":"call"},{"seat":"rival","move":{"stake":["moon",1]}},{"seat":"you","move":{"open":"moon"}},{"seat":"you","move":"fold"},{"seat":"you","move":{"stake":["sun",3]}},{"seat":"rival","move":"fold"},{"seat":"rival","move":{"stake":["star",5]}},{"seat":"you","move":{"open":"star"}}]},"opened":{"you":{"sun":0,"moon":0,"star":0},"rival":{"sun":0,"moon":1,"star":1}}}},"past":[]},"records":[["masha",{"won":0,"lost":1}]],"is_muted":true,"last_friends":{"names":{"you":"Player 1","rival":"Player 2"}},"wins":[[{"winner":"player 1","loser":"player 2"},1]]}