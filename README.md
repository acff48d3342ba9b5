# Stickers on the Furniture

A dividing game for the terminal. Four siblings are clearing the family house, and you sort each
room into lots.
