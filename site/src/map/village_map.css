.map { display: block; width: 100%; user-select: none; -webkit-tap-highlight-color: transparent }
.carried { pointer-events: none }
