https://pages.example/?user=kim&lang=en
https://sky.example/Moon/
https://sky.example/moon/
https://solder.example/
