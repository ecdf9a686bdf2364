Nous avons bien reçu votre commande et nous vous remercions de votre confiance.
Le colis sera livré dans les trois jours qui suivent la réception du paiement.
Si vous n'êtes pas chez vous, le facteur laissera un avis de passage dans la boîte aux lettres.
Cette pièce n'est plus disponible, mais nous pouvons vous proposer un modèle plus récent.
La pompe fait un bruit étrange depuis la semaine dernière et elle perd de l'eau.
Veuillez nous renvoyer l'appareil dans son emballage d'origine avec une copie de la facture.
Les enfants jouent dans le jardin pendant que leur grand-mère prépare le repas du soir.
Il a plu toute la nuit, et ce matin la rivière est montée jusqu'au vieux pont de pierre.
Je voudrais savoir combien coûte la réparation avant de prendre une décision.
Notre magasin est ouvert tous les jours sauf le dimanche, de neuf heures à midi.
Elle habite au troisième étage d'une maison qui donne sur la place du marché.
Pour changer le filtre, il faut d'abord couper le courant et attendre que le moteur soit froid.
Les prix comprennent les taxes, mais pas les frais de transport vers l'étranger.
Quand nous sommes arrivés à la gare, le dernier train était déjà parti.
Pourriez-vous me dire où se trouve le bureau de poste le plus proche ?
Le client souhaite être rappelé demain après-midi au sujet de sa demande.
On ne sait jamais ce que l'avenir nous réserve, disait souvent mon père.
Ces chaussures sont trop petites et je voudrais les échanger contre une autre paire.
La livraison a pris du retard à cause de la neige sur les routes de montagne.
Tous nos produits sont garantis deux ans contre les défauts de fabrication.
Il est important de lire attentivement la notice avant la première utilisation.
Ils ont passé leurs vacances au bord de la mer avec quelques amis de longue date.
Merci beaucoup pour votre aide, tout fonctionne maintenant comme prévu.
Bonjour madame, je vous écris parce que mon adresse a changé au début du mois.
Le boulanger se lève très tôt pour que le pain soit encore chaud à l'ouverture.
Nous cherchons une personne sérieuse qui puisse commencer le travail en septembre.
Après une longue discussion, le conseil a décidé de construire une nouvelle école.
Vous trouverez ci-joint la liste des articles qui manquaient dans le carton.
C'est une bonne idée, mais je ne crois pas que nous ayons assez de temps.
La porte de la cuisine ferme mal et il faudrait aussi remplacer la poignée.
