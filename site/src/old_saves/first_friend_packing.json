{"duel":{"friends":{"names":{"you":"Player 1","rival":"Player 2"}},"stage":{"packing_first":[{"hand":{"dolls":[{"size":8,"color":"gold"},{"size":7,"color":"blue"},{"size":6,"color":"blue"},{"size":3,"color":"blue"},{"size":3,"color":"green"},{"size":2,"color":"red"},{"size":2,"color":"gold"},{"size":1,"color":"red"},{"size":1,"color":"blue"},{"size":1,"color":"green"}]},"nests":{"sun":{"dolls":[]},"moon":{"dolls":[]},"star":{"dolls":[]}}},{"dolls":[{"size":8,"color":"blue"},{"size":7,"color":"gold"},{"size":6,"color":"green"},{"size":6,"color":"gold"},{"size":5,"color":"red"},{"size":5,"color":"blue"},{"size":5,"color":"gold"},{"size":4,"color":"green"},{"size":3,"color":"red"},{"size":3,"color":"gold"}]}]},"past":[]},"records":[["masha",{"won":0,"lost":1}]],"is_muted":true,"last_friends":{"names":{"you":"Player 1","rival":"Player 2"}},"wins":[[{"winner":"player 1","loser":"player 2"},1]]}