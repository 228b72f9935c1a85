.cost { overflow-wrap: anywhere }
.cost li span, .cost li small { white-space: normal }
.cost li b { flex: none }
.cost h2:focus { outline: none }
