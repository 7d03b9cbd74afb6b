id,text,context
gate.closed,Ingen får gå in i staden efter mörkrets inbrott.,"Guard, stern"
home.hello,"Välkommen hem, {name}!",Mother
smith.price,Det här svärdet kostar <b>%d</b> guldmynt.,Smith
smith.yes,Visst.,"Smith, eager"
guard.yes,Visst.,"Guard, sarcastic"
