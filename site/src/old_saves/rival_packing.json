{"duel":{"rival":"zoya","stage":{"packing":[{"hand":{"dolls":[{"size":7,"color":"green"},{"size":7,"color":"gold"},{"size":6,"color":"green"},{"size":6,"color":"gold"},{"size":4,"color":"red"},{"size":4,"color":"blue"},{"size":3,"color":"blue"},{"size":3,"color":"green"},{"size":2,"color":"blue"},{"size":2,"color":"gold"}]},"nests":{"sun":{"dolls":[]},"moon":{"dolls":[]},"star":{"dolls":[]}}},{"hand":{"dolls":[{"size":8,"color":"red"},{"size":8,"color":"blue"},{"size":7,"color":"red"},{"size":7,"color":"blue"},{"size":6,"color":"red"},{"size":6,"color":"blue"},{"size":4,"color":"green"},{"size":4,"color":"gold"},{"size":2,"color":"red"},{"size":1,"color":"green"}]},"nests":{"sun":{"dolls":[{"size":7,"color":"blue"},{"size":6,"color":"blue"},{"size":4,"color":"gold"}]},"moon":{"dolls":[{"size":8,"color":"red"},{"size":6,"color":"red"},{"size":2,"color":"red"}]},"star":{"dolls":[{"size":8,"color":"blue"},{"size":7,"color":"red"},{"size":4,"color":"green"},{"size":1,"color":"green"}]}}}]},"past":[]},"records":[["masha",{"won":0,"lost":3}],["zoya",{"won":0,"lost":1}]],"is_muted":true,"last_friends":{"names":{"you":"Player 1","rival":"Player 2"}},"wins":[[{"winner":"player 1","loser":"player 2"},1]]}