/* It's a little larger than the button, since a finger doesn't land on the same spot twice. */
.cover { position: fixed; box-sizing: content-box; margin: -0.75rem; padding: 0.75rem; user-select: none }
