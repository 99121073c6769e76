/* Long names wrap the buttons, and neither friend's should be the smaller. */
.friendly { display: grid; grid-template-columns: repeat(auto-fit, minmax(min(12rem, 100%), 1fr)) }
.friendly > :nth-child(3) { grid-column: 1 / -1 }
