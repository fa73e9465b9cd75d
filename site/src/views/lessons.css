.help { width: 44rem }
h2:focus { outline: none }
