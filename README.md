# Common Layers

An HTTP store that factors a school district's laptop setups into shared layers of files.
