.badges { --gap: 0.35rem }
