# A sample table, with most of the contractions of Unified English Braille. It hasn't been checked
# by a transcriber, so supply your own for real handouts.
#
# print, dots, and places: alone, start, middle, end or anywhere

# Letters that stand for words
but         12                  alone
can         14                  alone
do          145                 alone
every       15                  alone
from        124                 alone
go          1245                alone
have        125                 alone
just        245                 alone
knowledge   13                  alone
like        123                 alone
more        134                 alone
not         1345                alone
people      1234                alone
quite       12345               alone
rather      1235                alone
so          234                 alone
that        2345                alone
us          136                 alone
very        1236                alone
will        2456                alone
it          1346                alone
you         13456               alone
as          1356                alone

# Other signs for whole words
child       16                  alone
shall       146                 alone
this        1456                alone
which       156                 alone
out         1256                alone
still       34                  alone
be          23                  alone
enough      26                  alone
were        2356                alone
his         236                 alone
was         356                 alone

# Signs for any part of a word
and         12346               anywhere
for         123456              anywhere
of          12356               anywhere
the         2346                anywhere
with        23456               anywhere
gh          126                 anywhere
ed          1246                anywhere
er          12456               anywhere
ow          246                 anywhere
ar          345                 anywhere
in          35                  anywhere
day         5-145               anywhere
ever        5-15                anywhere
father      5-124               anywhere
here        5-125               anywhere
know        5-13                anywhere
lord        5-123               anywhere
mother      5-134               anywhere
name        5-1345              anywhere
one         5-135               anywhere
part        5-1234              anywhere
question    5-12345             anywhere
right       5-1235              anywhere
some        5-234               anywhere
time        5-2345              anywhere
under       5-136               anywhere
work        5-2456              anywhere
young       5-13456             anywhere
there       5-2346              anywhere
character   5-16                anywhere
through     5-1456              anywhere
where       5-156               anywhere
ought       5-1256              anywhere
upon        45-136              anywhere
word        45-2456             anywhere
these       45-2346             anywhere
those       45-1456             anywhere
whose       45-156              anywhere
cannot      456-14              anywhere
had         456-125             anywhere
many        456-134             anywhere
spirit      456-234             anywhere
world       456-2456            anywhere
their       456-2346            anywhere

# Signs that mean something else when they're alone
ch          16                  start middle end
sh          146                 start middle end
th          1456                start middle end
wh          156                 start middle end
ou          1256                start middle end
st          34                  start middle end
en          26                  start middle end

# Beginnings
con         25                  start
dis         256                 start

# Signs that need a letter on both sides
ea          2                   middle
bb          23                  middle
cc          25                  middle
ff          235                 middle
gg          2356                middle

# Signs that need a letter before them
ing         346                 middle end
ound        46-145              middle end
ance        46-15               middle end
sion        46-1345             middle end
less        46-234              middle end
ount        46-2345             middle end
ence        56-15               middle end
ong         56-1245             middle end
ful         56-123              middle end
tion        56-1345             middle end
ness        56-234              middle end
ment        56-2345             middle end
ity         56-13456            middle end

# Short forms
about       1-12                alone
above       1-12-1236           alone
across      1-14-1235           alone
after       1-124               alone
again       1-1245              alone
against     1-1245-34           alone
almost      1-123-134           alone
already     1-123-1235          alone
also        1-123               alone
always      1-123-2456          alone
because     23-14               alone
before      23-124              alone
behind      23-125              alone
below       23-123              alone
between     23-2345             alone
braille     12-1235-123         alone
children    16-1345             alone
could       14-145              alone
first       124-34              alone
friend      124-1235            alone
good        1245-145            alone
great       1245-1235-2345      alone
him         125-134             alone
its         1346-234            alone
letter      123-1235            alone
little      123-123             alone
much        134-16              alone
must        134-34              alone
said        234-145             alone
should      146-145             alone
such        234-16              alone
today       2345-145            alone
together    2345-1245-1235      alone
would       2456-145            alone
your        13456-1235          alone

# The sign for be is only for a first syllable, so the words that have it are listed.
begin       23-1245-35          alone start
become      23-14-135-134-15    alone start
belong      23-123-56-1245      alone start

# Exceptions. An entry for a whole word wins over a shorter spelling.
cone        14-5-135            alone
cones       14-5-135-234        alone
dish        145-24-146          alone
dishes      145-24-146-15-234   alone
disk        145-24-234-13       alone
