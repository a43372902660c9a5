header { margin: 0 }
.words { padding-top: 0 }
