// The names of species and actions, as they're sent. src/names.tests tries every character.
import server/scenarios
import ../main { with_server }
import ./bodies { SentStudy, desert, entry, study_of }
import ./steps {
  close, create_study, estimate, post_study, read_back, refusal, save_scenario, seat, sign_up,
}

with scenarios

fn with_species(names: [Str]) -> SentStudy { study_of(names, [("Fence", 1)]) }

// ## In a new study

test "a name's limit of 120 is in bytes" {
  with_server(() => {
    ann = sign_up("ann")
    longest = "é".repeat(60)
    expect post_study(ann, with_species([longest])).status() == 201
    expect refusal(post_study(ann, with_species(["{longest}x"]))) == "400 bad_request species[0]"
  })
}

test "a name that shows nothing is refused as a blank one is" {
  with_server(() => {
    ann = sign_up("ann")
    for (good, unseen, field) in [
      ("Bilby", "\u{200b}", "species[0]"),
      ("Fencing", "\u{feff} \u{ad}", "actions[0].name"),
      ("Desert", "\u{7}", "title"),
    ] {
      reply = post_study(ann, desert.renaming(good, unseen))
      expect reply.status() == 400 and refusal(reply) == "400 bad_request {field}"
      expect reply.body == post_study(ann, desert.renaming(good, " ")).body
    }

    expect post_study(ann, desert.renaming("Bilby", "Bil\u{ad}by")).status() == 201
  })
}

test "a name that's pasted twice is a repeat, even if the copies differ in ways that don't show" {
  with_server(() => {
    ann = sign_up("ann")
    for (pasted, expected) in [
      (
        desert.renaming("Parrot", "Night parrot").renaming("Moth", "Night\u{a0}parrot"),
        "species[4]",
      ),
      (desert.renaming("Moth", "\u{feff}Bilby"), "species[4]"),
      (desert.renaming("Weeding", "Fenc\u{ad}ing"), "actions[2]"),
    ] {
      reply = post_study(ann, pasted)
      expect reply.status() == 400 and refusal(reply) == "400 repeated {expected}"
    }
  })
}

test "a character that can't be seen doesn't make a second species, but a gap does" {
  with_server(() => {
    ann = sign_up("ann")
    unseen = ["\u{2800}", "\u{1}", "\u{7f}", "\u{fff9}", "\u{13430}"]
    for study in unseen.map(end => with_species(["Bilby", "Bilby{end}"]))
        + [with_species(["Red fox", "Red\u{2800}fox"])] {
      reply = post_study(ann, study)
      expect reply.status() == 400 and refusal(reply) == "400 repeated species[1]"
    }

    expect post_study(ann, with_species(["Redfox", "Red fox"])).status() == 201
  })
}

test "ß matches SS, but a curly apostrophe doesn't match a straight one" {
  with_server(() => {
    ann = sign_up("ann")
    expect refusal(post_study(ann, with_species(["Weißstorch", "WEISSSTORCH"])))
      == "400 repeated species[1]"
    expect post_study(ann, with_species(["Gould's mouse", "Gould\u{2019}s mouse"])).status() == 201
  })
}

test "a Turkish name repeats itself in capitals, and other accents still count" {
  with_server(() => {
    ann = sign_up("ann")
    for study in [with_species(["Kızıl geyik", "KIZIL GEYİK"]), with_species(["Kır", "Kir"])] {
      reply = post_study(ann, study)
      expect reply.status() == 400 and refusal(reply) == "400 repeated species[1]"
    }

    expect post_study(ann, with_species(["Ibis", "Íbis"])).status() == 201
  })
}

// ## In estimates and terms

test "an expert can type a name that was pasted into the study" {
  with_server(() => {
    ann = sign_up("ann")
    pasted = desert.renaming("Bilby", "\u{feff}Bilby").renaming("Fencing", "Fox\u{a0}fencing")
    path = create_study(ann, pasted)
    eve = seat(ann, path, "eve", "expert")
    expect estimate(eve, path, [entry("Bilby", 20, [("Fox fencing", 80)])]).status() == 204
    expect eve.get("{path}/estimates").text_at("estimates.0.species") == "\u{feff}Bilby"
  })
}

test "an expert needn't type a blank braille cell that's in the study's name for a species" {
  with_server(() => {
    ann = sign_up("ann")
    path = create_study(ann, with_species(["Bilby\u{2800}"]))
    eve = seat(ann, path, "eve", "expert")
    expect estimate(eve, path, [entry("Bilby", 20, [("Fence", 90)])]).status() == 204
  })
}

test "a Turkish name can be typed with a plain i, in estimates and in terms" {
  with_server(() => {
    ann = sign_up("ann")
    path = create_study(ann, study_of(["İbibik"], [("İzleme", 1)]))
    eve = seat(ann, path, "eve", "expert")
    for typed in ["ibibik", "I\u{307}bibik"] {
      expect read_back(eve, path, [entry(typed, 20, [("izleme", 90)])])
        == `[{"species":"İbibik","baseline":20,"actions":{"İzleme":90}}]`
    }

    expect close(ann, path).status() == 204
    saved = save_scenario(ann, path, `"ruled_out":["izleme"]`)
    expect ann.get(saved).json_at("terms") == `{"ruled_out":["İzleme"]}`
  })
}
