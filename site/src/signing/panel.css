.panel { outline: none }
.panel > button { width: 100% }
