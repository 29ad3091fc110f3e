li button { height: auto; text-align: left; white-space: normal; }
