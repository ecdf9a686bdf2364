Wir haben Ihre Bestellung erhalten und danken Ihnen für Ihr Vertrauen.
Das Paket wird innerhalb von drei Tagen nach Eingang der Zahlung geliefert.
Wenn Sie nicht zu Hause sind, hinterlässt der Bote eine Nachricht im Briefkasten.
Dieses Teil ist nicht mehr lieferbar, aber wir können Ihnen ein neueres Modell anbieten.
Die Pumpe macht seit der letzten Woche ein seltsames Geräusch und verliert Wasser.
Bitte schicken Sie uns das Gerät in der ursprünglichen Verpackung mit der Rechnung zurück.
Die Kinder spielen im Garten, während ihre Großmutter das Abendessen kocht.
Es hat die ganze Nacht geregnet, und heute Morgen steht der Fluss bis zur alten Brücke.
Ich möchte wissen, wie viel die Reparatur kostet, bevor ich mich entscheide.
Unser Geschäft ist jeden Tag außer am Sonntag von neun bis zwölf Uhr geöffnet.
Sie wohnt im dritten Stock eines Hauses, das direkt auf den Marktplatz schaut.
Um den Filter zu wechseln, muss man zuerst den Strom abschalten und eine Weile warten.
Die Preise enthalten die Steuer, aber nicht die Kosten für den Versand ins Ausland.
Als wir am Bahnhof ankamen, war der letzte Zug schon abgefahren.
Könnten Sie mir sagen, wo sich das nächste Postamt befindet?
Der Kunde wünscht morgen Nachmittag einen Rückruf wegen seiner Anfrage.
Man weiß nie, was die Zukunft bringt, hat mein Vater oft gesagt.
Diese Schuhe sind zu klein, und ich würde sie gern gegen ein anderes Paar umtauschen.
Die Lieferung hat sich wegen des Schnees auf den Straßen im Gebirge verspätet.
Auf alle unsere Waren geben wir zwei Jahre Garantie gegen Fehler bei der Herstellung.
Es ist wichtig, die Anleitung vor dem ersten Gebrauch sorgfältig zu lesen.
Sie haben ihren Urlaub mit einigen alten Freunden am Meer verbracht.
Vielen Dank für Ihre Hilfe, jetzt funktioniert alles wie erwartet.
Guten Tag, ich schreibe Ihnen, weil sich meine Anschrift Anfang des Monats geändert hat.
Der Bäcker steht sehr früh auf, damit das Brot bei der Öffnung noch warm ist.
Wir suchen eine zuverlässige Person, die im September mit der Arbeit beginnen kann.
Nach einer langen Besprechung hat der Rat beschlossen, eine neue Schule zu bauen.
Anbei finden Sie die Liste der Artikel, die in der Schachtel gefehlt haben.
Das ist ein guter Gedanke, aber ich glaube nicht, dass wir genug Zeit haben.
Die Tür zur Küche schließt schlecht, und auch der Griff müsste ersetzt werden.
