# One Voice in the Fog

A game for two, over TCP. You are one Tuvan herder, throat singing to bring strays home through six
valleys of night fog. The **drone** picks the low note and where to stand, and sees only the land.
The **overtone** picks a harmonic of that note, and sees only the animals. You can't talk. Each
breath you both choose in secret, and then hear the result. From the fourth valley on, the cliffs
sing your last breath back, and the animals follow that singer too.

## Playing
    stet build
    tmp/main --listen 127.0.0.1:9000

Each player connects with a line client, such as `nc 127.0.0.1 9000`. To begin:

| One player types | The other types | |
|-|-|-|
| `drone birch` | `overtone birch` | You meet by any word. With none, you get a stranger. |
| `mid` | `8` | 150 Hz times 8 is 1200 Hz, and the ewe answers. |
| `mid 1` | `8` | The herder walks to stone 1, to lead her around the cliff. |

`help` has all the rules and commands, and `plain` turns the colors off. Nothing is saved, but
`drone birch 4` begins in the fourth valley.

The singing is modeled on the *sygyt* style of *khöömei*, in which melodies keep to the 6th, 8th,
9th, 10th and 12th harmonics. The valleys, and animals that each have a pitch, are invented.

## What's proved
- An overtone's pitch is a whole multiple of its drone's, and there's none unless both a drone and a
  harmonic were chosen.
- A breath changes an animal only if that breath, or the echo, has its pitch. The echo is the last
  breath's sound, and only in valleys that have one.
- An animal is lost only if it was already on the ice when the breath began, and every animal on the
  ice has a crack among the blueprint's marks. Drawing those marks is only tested.
- No animal walks into a cliff.
- Until a night ends, the overtone's drawing depends on the herd alone. The drone's depends only on
  the land, the marks on its ice, and where the two singers stand. Sending each drawing to the right
  player is only tested.
- One player's choice changes nothing in the valley until the other has chosen too.

## What's only tested
- Every valley can be cleared without a loss: a known song for each is played through the server.
  A search of every position that each pitch's animals can reach also finds no dead end, so a valley
  can still be cleared until an animal is actually lost.
- No valley can be cleared on one drone, or on one harmonic.
- A called animal does come, and follows the nearer singer.
- A player is sent nothing when their partner chooses or types words, and both hear the same result.
- Pairing, leaving and coming back, also by players who act at once, and 100 pairs on real sockets.
