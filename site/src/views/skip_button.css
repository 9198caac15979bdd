button { margin-left: auto }
