// The page that's on the desk, which the browser keeps.
