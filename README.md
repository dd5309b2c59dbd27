# feedlatency
A Stet package that matches the messages of a feed captured at two points, and reports how long they took in between.
