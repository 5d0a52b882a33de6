"""Prints invented pictures for `pictag add`: python3 demo/pictures.py COUNT

Artists post in turn, so neighboring IDs have little in common. Each artist mostly keeps to one
fandom, style and medium, and every picture also has a few tags that follow no pattern.
"""
import random
import sys

STYLES = "anime realism chibi pixel_art art_nouveau lineart noir ukiyo-e cartoon surreal".split()
MEDIA = "digital ink watercolor pencil oil gouache marker charcoal linocut pastel".split()
SUBJECTS = "portrait landscape cat dragon city forest robot flowers ocean night sky food".split()


def pictures(count):
    """Yields each picture's ID and tags. The same count always gives the same pictures."""
    rng = random.Random(count)

    def popular(choices):  # A number below `choices`. Low ones are far likelier.
        return int((choices + 1) ** rng.random()) - 1

    def subject():
        n = popular(5000)
        return SUBJECTS[n] if n < len(SUBJECTS) else f"subject{n}"

    def habits():
        return popular(2000), STYLES[popular(10)], MEDIA[popular(10)], [subject() for _ in range(6)]

    artists = [habits() for _ in range(count // 100 + 1)]
    for picture in range(1, count + 1):
        artist = int(len(artists) * rng.random() ** 2)
        fandom, style, medium, subjects = artists[artist] if rng.random() < 0.85 else habits()
        yield picture, [
            f"artist{artist}", f"fandom{fandom}", style, medium,
            *(f"character{fandom}_{popular(20)}" for _ in range(2)),
            *(tag for tag in subjects if rng.random() < 0.7),
            *(subject() for _ in range(3)),
        ]


if __name__ == "__main__":
    for picture, tags in pictures(int(sys.argv[1])):
        print(picture, " ".join(tags))
