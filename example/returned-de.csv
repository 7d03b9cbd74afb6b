item,line,context,text,translation,words,band,match,earlier_text,earlier_translation
1,gate.closed,"Guard, stern",Ingen får gå in i staden efter mörkrets inbrott.,Nachts darf niemand in die Stadt.,9,new,,,
2,home.hello,Mother,"Välkommen hem, {name}!",Willkommen daheim!,2,new,,,
3,smith.price,Smith,Det här svärdet kostar <b>%d</b> guldmynt.,,5,new,,,
4,smith.yes,"Smith, eager",Visst.,Klar.,1,new,,,
5,guard.yes,"Guard, sarcastic",Visst.,Klar.,1,repeat,,,
