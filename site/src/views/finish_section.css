li button { height: auto; text-align: left; vertical-align: top; white-space: normal; }
