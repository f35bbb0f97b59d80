.field { outline: none }
.question { --gap: 0.5rem; overflow-wrap: anywhere }
button { height: auto; white-space: normal }
