"""Makes a folder of made-up inspections: python3 storm.py FOLDER COUNT

The pictures are only filler, in sparse files. Every tenth claim, from the third, has a view whose
only photograph is blurry.
"""
import json
import pathlib
import random
import sys

AREAS = ["roof", "gutters", "siding", "windows", "fence", "ceiling"]
VIEWS = ["overview", "close-up", "measured"]
SIZES = [("small", 800, 60_000), ("medium", 1600, 250_000), ("full", 4000, 3_000_000)]


def make(folder, count):
    chance = random.Random(1)
    claims = []
    for number in range(1, count + 1):
        claim_id = f"H-{number:03}"
        pathlib.Path(folder, claim_id).mkdir(parents=True)
        photos = []

        def shoot(name, shows):
            sizes = []
            for size, quality, typical in SIZES:
                file = f"{claim_id}/{name}-{size}.jpg"
                with open(pathlib.Path(folder, file), "wb") as picture:
                    picture.write(file.encode())
                    picture.truncate(chance.randint(typical // 2, typical * 3 // 2))
                sizes.append({"file": file, "quality": quality})
            photos.append({"shows": shows, "sizes": sizes})

        areas = chance.sample(AREAS, chance.randint(1, len(AREAS)))
        views = [f"{area}/{view}" for area in areas for view in VIEWS]
        needs = {view: 1600 if view.endswith("close-up") else 800 for view in views}
        for at, view in enumerate(views):
            shoot(f"{at}a", [view])
            shoot(f"{at}b" if at % 5 else f"{at}-blurry", views[at : at + chance.randint(1, 3)])

        needs["meter/serial"] = 800
        shoot("meter-blurry" if number % 10 == 3 else "fine-print", ["meter/serial"])
        claims.append({"id": claim_id, "needs": needs, "photos": photos})

    pathlib.Path(folder, "claims.json").write_text(json.dumps({"claims": claims}, indent=1))
    return claims


if __name__ == "__main__":
    make(sys.argv[1], int(sys.argv[2]))
