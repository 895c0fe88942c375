From ann@example.org Sat May  1 18:00:00 2027
From: Ann Lee <ann@example.org>
Date: Sat, 1 May 2027 18:00:00 +0000
Message-ID: <a1@example.org>
Subject: May Day walk

County: Kent
Date: 2027-05-01
Blue Jay, 3
Cooper's Hawk, 1
Osprey, 2

From bob@example.org Mon May  3 08:00:00 2027
From: Bob Ray <bob@example.org>
Date: Mon, 3 May 2027 08:00:00 +0000
Message-ID: <b1@example.org>
Subject: Sunday

Hi Pat,

County: Kent
Date: 2027-05-02
Cooper's Hawk, 1
Osprey, X, 2027-04-28

From ann@example.org Mon May  3 09:00:00 2027
From: Ann Lee <ann@example.org>
Date: Mon, 3 May 2027 09:00:00 +0000
Message-ID: <a2@example.org>
In-Reply-To: <a1@example.org>
Subject: Re: May Day walk

I had the wrong hawk.

Cooper's Hawk, 0
Sharp-shinned Hawk, 1

> Cooper's Hawk, 1

