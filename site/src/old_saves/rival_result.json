{"duel":{"rival":"grisha","stage":"over","past":[{"packs":{"you":{"hand":{"dolls":[{"size":7,"color":"gold"},{"size":6,"color":"blue"},{"size":6,"color":"green"},{"size":5,"color":"red"},{"size":5,"color":"blue"},{"size":5,"color":"green"},{"size":4,"color":"red"},{"size":3,"color":"green"},{"size":2,"color":"red"},{"size":1,"color":"gold"}]},"nests":{"sun":{"dolls":[{"size":7,"color":"gold"},{"size":5,"color":"red"},{"size":4,"color":"red"},{"size":2,"color":"red"}]},"moon":{"dolls":[{"size":6,"color":"green"},{"size":5,"color":"green"},{"size":3,"color":"green"},{"size":1,"color":"gold"}]},"star":{"dolls":[{"size":6,"color":"blue"},{"size":5,"color":"blue"}]}}},"rival":{"hand":{"dolls":[{"size":7,"color":"red"},{"size":7,"color":"green"},{"size":6,"color":"red"},{"size":6,"color":"gold"},{"size":4,"color":"blue"},{"size":4,"color":"gold"},{"size":3,"color":"gold"},{"size":2,"color":"blue"},{"size":2,"color":"green"},{"size":2,"color":"gold"}]},"nests":{"sun":{"dolls":[{"size":7,"color":"red"},{"size":6,"color":"red"},{"size":4,"color":"blue"},{"size":2,"color":"green"}]},"moon":{"dolls":[{"size":2,"color":"gold"}]},"star":{"dolls":[{"size":7,"color":"green"},{"size":6,"color":"gold"},{"size":4,"color":"gold"},{"size":3,"color":"gold"},{"size":2,"color":"blue"}]}}}},"betting":{"purses":{"you":17,"rival":63},"pots":{"sun":{"staked":{"you":2,"rival":2},"ending":{"won":"you"}},"moon":{"staked":{"you":2,"rival":2},"ending":{"won":"you"}},"star":{"staked":{"you":24,"rival":29},"ending":{"folded":"you"}}},"phase":"showdown","turns_left":{"you":0,"rival":0},"history":[{"seat":"you","move":"pass"},{"seat":"rival","move":{"stake":["star",5]}},{"seat":"you","move":{"open":"star"}},{"seat":"you","move":"call"},{"seat":"you","move":{"stake":["star",1]}},{"seat":"rival","move":"call"},{"seat":"rival","move":{"stake":["star",5]}},{"seat":"you","move":{"open":"star"}},{"seat":"you","move":"call"},{"seat":"you","move":{"stake":["star",5]}},{"seat":"rival","move":"call"},{"seat":"rival","move":{"stake":["star",5]}},{"seat":"you","move":"call"},{"seat":"you","move":{"stake":["star",1]}},{"seat":"rival","move":"call"},{"seat":"rival","move":{"stake":["star",5]}},{"seat":"you","move":{"open":"star"}},{"seat":"you","move":"fold"}]},"opened":{"you":{"sun":4,"moon":3,"star":2},"rival":{"sun":4,"moon":1,"star":5}}},{"packs":{"you":{"hand":{"dolls":[{"size":7,"color":"green"},{"size":6,"color":"red"},{"size":6,"color":"blue"},{"size":4,"color":"red"},{"size":4,"color":"gold"},{"size":3,"color":"gold"},{"size":2,"color":"red"},{"size":2,"color":"blue"},{"size":2,"color":"gold"},{"size":1,"color":"red"}]},"nests":{"sun":{"dolls":[{"size":6,"color":"red"},{"size":4,"color":"red"},{"size":3,"color":"gold"},{"size":2,"color":"gold"}]},"moon":{"dolls":[{"size":7,"color":"green"},{"size":6,"color":"blue"},{"size":4,"color":"gold"},{"size":2,"color":"red"},{"size":1,"color":"red"}]},"star":{"dolls":[{"size":2,"color":"blue"}]}}},"rival":{"hand":{"dolls":[{"size":8,"color":"red"},{"size":8,"color":"blue"},{"size":8,"color":"gold"},{"size":7,"color":"red"},{"size":6,"color":"gold"},{"size":5,"color":"red"},{"size":5,"color":"blue"},{"size":5,"color":"gold"},{"size":4,"color":"green"},{"size":3,"color":"blue"}]},"nests":{"sun":{"dolls":[{"size":8,"color":"blue"},{"size":5,"color":"blue"},{"size":3,"color":"blue"}]},"moon":{"dolls":[{"size":8,"color":"gold"},{"size":6,"color":"gold"},{"size":5,"color":"red"}]},"star":{"dolls":[{"size":8,"color":"red"},{"size":7,"color":"red"},{"size":5,"color":"gold"},{"size":4,"color":"green"}]}}}},"betting":{"purses":{"you":0,"rival":80},"pots":{"sun":{"staked":{"you":2,"rival":2},"ending":{"won":"rival"}},"moon":{"staked":{"you":7,"rival":7},"ending":{"won":"rival"}},"star":{"staked":{"you":7,"rival":7},"ending":{"won":"rival"}}},"phase":"showdown","turns_left":{"you":2,"rival":2},"history":[{"seat":"rival","move":{"stake":["star",5]}},{"seat":"you","move":{"open":"star"}},{"seat":"you","move":"call"},{"seat":"you","move":{"stake":["moon",5]}},{"seat":"rival","move":"call"},{"seat":"rival","move":"pass"},{"seat":"you","move":"pass"}]},"opened":{"you":{"sun":4,"moon":4,"star":1},"rival":{"sun":3,"moon":3,"star":4}}}]},"records":[["masha",{"won":0,"lost":1}],["grisha",{"won":0,"lost":1}]],"is_muted":true,"wins":[]}