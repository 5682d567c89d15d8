// What `marks parents` prints.
import server/scenarios { CommandResult }
import ./main { run_on }

test "parents are quoted a word's last wrong attempt" with scenarios {
  marked = """
    [child: Leo]
    The horse[house, hose] ran to the big[bag, dig, SC] red barn.

    """
  stdout = """
    Leo read aloud.

    We scored 8 words and counted 1 mistake. That's an accuracy of 87.5%, or
    about 87 words right in every 100. This passage is too hard to read
    alone for now, so it's one to share.

    What went well
    - Leo noticed and fixed 1 slip without any help ("dig" for "big"). Good
      readers check themselves like this, and it never counts as a mistake.

    The mistakes that we counted
    - Leo misread 1 word ("hose" for "horse").

    """
  expect run_on("parents", marked) == CommandResult { stdout }
}

test "parents hear of two skills, and then of a pattern in other words" with scenarios {
  marked = """
    [child: Leo]
    A big[dig] dog[bog] came[cam] to the lake[lack] and ate[at] a bone.
    A fish[fis] hid in a shop[sop].

    """
  stdout = """
    Leo read aloud.

    We scored 17 words and counted 7 mistakes. That's an accuracy of 58.8%,
    or about 58 words right in every 100. This passage is too hard to read
    alone for now, so it's one to share.

    The mistakes that we counted
    - Leo misread 7 words (such as "dig" for "big").

    When you read together
    - Work on words where a silent "e" makes the vowel say its name. Leo
      slipped on 3 of 4, as in "cam" for "came" and "lack" for "lake".
    - Work on words with "sh". Leo slipped on 2 of 2, as in "fis" for "fish"
      and "sop" for "shop".
    - Watch for mixing up "b" and "d". This came up twice, as in "dig" for
      "big" and "bog" for "dog".

    """
  expect run_on("parents", marked) == CommandResult { stdout }
}

test "parents hear of blends in plain words" with scenarios {
  marked = """
    A frog[fog] and a crab[cab] slid[sid] in a pond[pod].
    It went[wet] up a hill, and had a drink.

    """
  stdout = """
    Your child read aloud.

    We scored 18 words and counted 5 mistakes. That's an accuracy of 72.2%,
    or about 72 words right in every 100. This passage is too hard to read
    alone for now, so it's one to share.

    The mistakes that we counted
    - Your child misread 5 words (such as "fog" for "frog").

    When you read together
    - Work on words that start with two or three consonant sounds. Your
      child slipped on 3 of 4, as in "fog" for "frog" and "cab" for "crab".
    - Work on words that end with two consonant sounds. Your child slipped
      on 2 of 3, as in "pod" for "pond" and "wet" for "went".

    """
  expect run_on("parents", marked) == CommandResult { stdout }
}

test "parents hear of a letter team that's misread in short words" with scenarios {
  marked = """
    The car[cat] is far[fat] from the jar[jam]. Mark parks a dark cart in the yard.

    """
  stdout = """
    Your child read aloud.

    We scored 15 words and counted 3 mistakes. That's an accuracy of 80.0%,
    or about 80 words right in every 100. This passage is too hard to read
    alone for now, so it's one to share.

    The mistakes that we counted
    - Your child misread 3 words (such as "cat" for "car").

    When you read together
    - Work on words with "ar". Your child slipped on 3 of 8, as in "cat" for
      "car" and "fat" for "far".

    """
  expect run_on("parents", marked) == CommandResult { stdout }
}

test "parents hear of words that were sounded out, but not of names" with scenarios {
  marked = """
    [child: Leo]
    [names: Meg]
    Meg[M-, Meg] had a big[dig] ship[sh-, ship] and a red[r-e-d, red] hat.
    Meg[T] set off.[STOP] It was fun[f-, fun].

    """
  school = "sounding out = error\n"
  stdout = """
    Leo read aloud.

    We scored 12 words and counted 4 mistakes. That's an accuracy of 66.6%,
    or about 66 words right in every 100. This passage is too hard to read
    alone for now, so it's one to share.

    The mistakes that we counted
    - Leo misread 1 word ("dig" for "big").
    - Leo was told 1 word ("Meg").
    - Leo sounded out 2 words (such as "ship").

    """
  expect run_on("parents", marked, school) == CommandResult { stdout }
}
